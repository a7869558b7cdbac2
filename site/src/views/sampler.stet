// The trainee. She's about 170 units tall, and her feet are at the origin.
pub view Sampler(is_reaching: Bool = false) {
  <g stroke-linecap="round" fill="none">
    <path d="M-9 -66V-12M9 -66V-12" stroke="#34506b" stroke-width="16"/>
    <path d="M-9 -24V-7h-5M9 -24V-7h5" stroke="#2c2a28" stroke-width="15" stroke-linejoin="round"/>
    <path d="M-19 -116L-29 -76" stroke="#c98d62" stroke-width="11"/>
    <path
      d={if is_reaching { "M19 -116Q42 -140 40 -184" } else { "M19 -116L29 -76" }}
      stroke="#c98d62"
      stroke-width="11"
    />
    <rect x="-21" y="-126" width="42" height="64" rx="13" fill="#f4762c"/>
    <path d="M-19 -86h38M-10 -123v37M10 -123v37" stroke="#fff3d6" stroke-width="4"/>
    <path d="M-12 -146Q-27 -138 -22 -120" stroke="#3d2a1e" stroke-width="9"/>
    <circle class="face" cy="-141" r="16" fill="#d99f74"/>
    <path d="M-3 -142v1M8 -142v1M0 -134q3 2 6 0" stroke="#3d2a1e" stroke-width="2.5"/>
    <path d="M-16 -152a16 17 0 0 1 32 0Z" fill="#f1d78f"/>
    <path d="M-28 -151h56" stroke="#e4c26b" stroke-width="6"/>
  </g>
}
