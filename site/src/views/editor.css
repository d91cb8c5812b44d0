.editor { --code-min-height: 13rem; --code-max-height: min(27rem, 48vh) }

.problems { display: grid; gap: 0.35rem; margin: 0; padding: 0.6rem 0.8rem; border-radius: var(--radius); list-style: none }
.problems.danger { background: var(--destructive-soft) }
.problems.warning { background: var(--warning-soft) }
.problems li { display: flex; align-items: baseline; gap: 0.6rem; overflow-wrap: anywhere }
.problems button { flex: none; color: inherit; font-weight: 600; text-decoration: underline }
.problems span { color: var(--foreground) }
