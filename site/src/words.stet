// What the page calls things.
import ../../src/roles { Role }
import ../../src/rows { Impact }

pub table role(of: Role) -> Str {
  :engineer => "Engineer"
  :lead     => "Security lead"
}

pub table impact(of: Impact) -> Str {
  :critical => "Critical"
  :high     => "High"
  :normal   => "Normal"
}
