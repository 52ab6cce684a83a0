// One labeled field, with what's wrong with it underneath.
pub view Field(
  label: Str,
  text: Str,
  problem: Text?,
  on.type: Text,
  is_wide: Bool = false,
  ...input,
) {
  <div class="field" class.wide-field={is_wide}>
    <label>
      {label}
      <input
        autocomplete="off"
        aria-invalid={problem is not none}
        value={text}
        on.input={on.type(value)}
        ...
      />
    </label>
    if problem is some(advice) { <small class="danger" role="alert">{advice}</small> }
  </div>
}
