section, ul { display: grid; gap: 0.3rem; margin: 0; padding: 0 }
header { display: flex; align-items: center; justify-content: space-between }
h2 { margin: 0; font-size: 1rem }
label { font-size: 0.8rem }

.hint { display: flex; align-items: center; gap: 0.4rem; margin: 0; padding: 0.25rem 0.5rem; border: 2px solid transparent; border-radius: 12px; background: #ffffffb0 }
.hint.marked { border-color: #f0b429; background: #fffbe8 }
.plain { display: grid; flex: 1; gap: 0; justify-content: start; line-height: 1.3; text-align: start; white-space: normal }
.small { flex: none }
