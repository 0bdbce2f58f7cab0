// A link says that a name is a variant of a village's official name.
import ./names { Name }

// Both names are as they're on file.
pub data Link { variant: Name, official: Name }

pub type End = variant | official

pub fn Link.name_at(self, end: End) -> read Name {
  match end {
    :variant => @variant
    :official => @official
  }
}
