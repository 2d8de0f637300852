import ../rules/notebook { Range }

// A range in figures. A screen reader may skip a dash, so it gets "26 to 76".
pub view Figure(range: Range) {
  <b aria-hidden="true">{range.text()}</b>
  <span class="sr-only">{range.text(between: " to ")}</span>
}
