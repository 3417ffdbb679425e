/* The padding leaves room for a focus ring inside the box that scrolls. */
.deadlines { max-height: 20rem; margin: -0.25rem; padding: 0.125rem 0.25rem; overflow-y: auto }
.deadline { padding-block: 0.125rem }
.deadline > span { overflow: hidden; text-overflow: ellipsis }
.deadline small { display: block }
