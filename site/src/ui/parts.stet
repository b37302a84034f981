// Small views that several screens share.

// `is_gap` draws the unfilled part as something that's missing, and not as room to spare.
pub view Meter(filled: Int, total: Int, is_gap: Bool = false) {
  <span class="meter" class.gap={is_gap and filled < total} aria-hidden="true">
    <span style.width="{filled * 100 / max(total, 1)}%"></span>
  </span>
}
