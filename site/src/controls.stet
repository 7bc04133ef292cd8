// Controls that several screens use.
import icons { Icon }

// If what's typed is refused, the reason goes inside the div.
pub view Field(label: Str, hint: Str = "", ...input) {
  <div>
    <label>
      {label}
      <input aria-label={label} .../>
      if not hint.is_empty() { <small>{hint}</small> }
    </label>
  </div>
}

pub view LongField(label: Str, hint: Str, ...textarea) {
  <div>
    <label>
      {label} <textarea aria-label={label} rows="2" ...></textarea> <small>{hint}</small>
    </label>
  </div>
}

// One of a row's buttons. A screen reader says which row it's in.
pub view RowButton(label: Str, row: Str, ...button) {
  <button type="button" class="ghost small" aria-label="{label}: {row}" ...>{label}</button>
}

pub view BackLink(label: Str, ...a) {
  <p><a class="back" ...><Icon name={icons.arrow_left}/>{label}</a></p>
}
