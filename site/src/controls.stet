// Controls that several screens use.

// If what's typed is refused, the reason goes inside the div.
pub view Field(label: Str, hint: Str = "", ...input) {
  <div>
    <label>
      {label}
      <input aria-label={label} .../>
      if not hint.is_empty() { <small>{hint}</small> }
    </label>
  </div>
}

// One of a row's buttons. A screen reader says which row it's in.
pub view RowButton(label: Str, row: Str, ...button) {
  <button type="button" class="ghost small" aria-label="{label}: {row}" ...>{label}</button>
}
