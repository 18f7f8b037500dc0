// People choose their own names and addresses, so these wrap, and can't crowd out what's beside them.

pub view Wrapped(text: Str) { <div class="wrapped">{text}</div> }

pub view NameAndEmail(name: Str, email: Str) {
  <div class="lines wrapped">{name}<small>{email}</small></div>
}
