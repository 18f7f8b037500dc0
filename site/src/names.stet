// Names and addresses. These wrap, so that a long one can't crowd out what's beside it.

pub view Wrapped(text: Str) { <div class="wrapped">{text}</div> }

pub view NameAndEmail(name: Str, email: Str) {
  <div class="lines wrapped">{name}<small>{email}</small></div>
}
