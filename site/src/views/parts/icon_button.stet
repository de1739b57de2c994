import icons { Icon }

// A button that shows only an icon. Its label is its name and its tooltip.
pub view IconButton(label: Str, icon: icons.Drawing, ...button) {
  <button aria-label={label} data-tip={label} ...><Icon name={icon}/></button>
}
