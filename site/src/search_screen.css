/* A contrast theme would draw "Back on track" the same, lit or not. */
@media (forced-colors: active) {
  .primary { forced-color-adjust: none; background: Highlight; color: HighlightText; }
}
