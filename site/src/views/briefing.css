h2 { margin-bottom: 0.5rem; outline: none }
ol { display: grid; gap: 0.5rem; margin: 0.75rem 0; padding-left: 1.25rem }
p + p { margin-top: 0.75rem }
