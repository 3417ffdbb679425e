/* The padding leaves room for a focus ring inside the box that scrolls. */
.words { max-height: 20rem; margin: -0.25rem; padding: 0.125rem 0.25rem; overflow-y: auto }
.word { padding-block: 0.125rem }
.word > span { overflow: hidden; text-overflow: ellipsis; white-space: nowrap }
.unset { border-color: var(--warning-mark); background-color: var(--warning-soft) }
.unmapped button { font-size: inherit }
