// How the scripts in this folder check an answer.

pub data WrongAnswer { about: Text }

pub fn verify(about: Str, is_right: Bool) {
  if not is_right { fail WrongAnswer { about } }
}
