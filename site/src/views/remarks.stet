// The list under a picture. It has room for only a few lines, so what it holds is counted above it.

// `control` goes beside the counts. The list takes the focus, so that the keys can scroll it.
pub view Remarks(
  label: Str,
  counts: [Text],
  children: view(),
  control: view() = view() {},
  ...div,
) {
  <div ... class="remarks">
    if not counts.is_empty() {
      <p class="summary">
        for i, count in counts key i {
          if i > 0 { ", " }
          <span>{count}</span>
        }
      </p>
    }
    <ul aria-label={label} tabindex="0">children()</ul>
    control()
  </div>
}
