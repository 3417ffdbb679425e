@import "stet/look";

@palette { color: #2563c9; gray: cool }

:root {
  --font-size: 14px;
  --mono: ui-monospace, "SF Mono", "Cascadia Mono", Menlo, "DejaVu Sans Mono", monospace;
}

/* The tasks' colors. None is red, which is kept for lost events and missed deadlines. */
.task-0 { --task: light-dark(#2f74e0, #66a0f7) }
.task-1 { --task: light-dark(#0f9a84, #35c9b0) }
.task-2 { --task: light-dark(#d08700, #f0b440) }
.task-3 { --task: light-dark(#8654dc, #b18cf5) }
.task-4 { --task: light-dark(#cc4fa8, #ec85cd) }
.task-5 { --task: light-dark(#639a1c, #9bcf52) }
.task-6 { --task: light-dark(#1096c2, #58c8ee) }
.task-7 { --task: light-dark(#96663c, #c99c74) }

h2 { font-size: 1rem; margin: 0 }

code, .mono { font-family: var(--mono) }
