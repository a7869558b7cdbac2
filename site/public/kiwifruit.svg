<svg xmlns="http://www.w3.org/2000/svg" viewBox="-16 -16 32 32">
  <circle r="15" fill="#8cc63f" stroke="#7b5a2c" stroke-width="2"/>
  <circle r="10" fill="#b5dc6a"/>
  <circle r="7.5" fill="none" stroke="#2b2113" stroke-width="2.6" stroke-dasharray="1.3 2.627"/>
  <circle r="4.6" fill="#f7f6d5"/>
</svg>
