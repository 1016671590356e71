// What the page calls things.
import ../../src/roles { Role }

pub table role(of: Role) -> Str {
  :engineer => "Engineer"
  :lead     => "Security lead"
}
