import ../entry { Entry }

// One labeled field of an entry, with what's wrong with it underneath.
pub view Field(
  label: Str,
  name: Str,
  edit entry: Entry,
  problems: Map<Text, Text>,
  is_wide: Bool = false,
  ...input,
) {
  <div class="field" class.wide-field={is_wide}>
    <label>
      {label}
      <input
        autocomplete="off"
        aria-invalid={problems.has(name)}
        value={@entry.text(name)}
        on.input={@entry.set(name, value)}
        ...
      />
    </label>
    if problems.get(name) is some(problem) { <small class="danger" role="alert">{problem}</small> }
  </div>
}
