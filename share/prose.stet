// Wording that both the server and the page need.

pub fn series(items: [Text]) -> Text {
  if items.size <= 2 { return items.join(" and ") }
  last = items.size - 1
  "{items[..last].join(", ")} and {items[last]}"
}

expect series([]) == ""
expect series(["Ann"]) == "Ann"
expect series(["Ann", "Bo"]) == "Ann and Bo"
expect series(["Ann", "Bo", "Cy"]) == "Ann, Bo and Cy"
