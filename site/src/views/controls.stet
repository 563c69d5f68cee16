// Small controls that several parts of the page share.
import icons { Icon }
import unicode
import ../rules/item { Name }

pub view IconButton(label: Str, icon: icons.Drawing, ...button) {
  <button class="ghost icon" aria-label={label} data-tip={label} ...><Icon name={icon}/></button>
}

// A blank name is turned down, and the field goes back to the old one.
pub view NameField(label: Str, name: Text, on.rename: Name) {
  <input
    class="name"
    aria-label={label}
    maxlength="40"
    value={name}
    on.change={if Name.of(unicode.trim(value)) is some(valid) { on.rename(valid) }}
  />
}

pub view Switch(label: Str, is_on: Bool, on.flip: Bool) {
  <label>
    <input type="checkbox" role="switch" checked={is_on} on.change={on.flip(checked)}/>{label}
  </label>
}
