<svg xmlns="http://www.w3.org/2000/svg" viewBox="0 0 32 32">
  <path d="M1 27L17 7l14 20q-15 6-30 0z" fill="#f3d184"/>
  <path d="M17 7l14 20q-6 2.4-12 2.9z" fill="#db662d"/>
  <ellipse cx="6" cy="7" rx="4.5" ry="3.5" fill="#7b8694"/>
</svg>
