// A button that shows just an icon. Its label is also its tooltip.
pub view IconButton(label: Str, children: view(), ...button) {
  <button class="ghost icon small" aria-label={label} data-tip={label} ...>children()</button>
}
