<svg xmlns="http://www.w3.org/2000/svg" viewBox="0 0 420 240">
  <defs>
    <path id="fish" fill-rule="evenodd" d="M0 4l11 6c10-13 28-12 37 4-9 16-27 17-37 4l-11 6c3-7 3-13 0-20zM37 10a2 2 0 1 0 .01 0z"/>
  </defs>
  <g fill="#fff" opacity=".14" transform="translate(420) scale(-1 1)">
    <use href="#fish" transform="translate(30 40) scale(.8)"/>
    <use href="#fish" transform="translate(105 22) scale(.65)"/>
    <use href="#fish" transform="translate(95 72)"/>
    <use href="#fish" transform="translate(20 105) scale(1.1)"/>
    <use href="#fish" transform="translate(170 50) scale(.85)"/>
    <use href="#fish" transform="translate(110 130) scale(.8)"/>
    <use href="#fish" transform="translate(45 170) scale(.7)"/>
    <use href="#fish" transform="translate(150 178)"/>
  </g>
  <use href="#fish" fill="#ffd08a" transform="translate(225 102) scale(-1.5 1.5)"/>
  <g fill="none" stroke="#fff" stroke-width="1.5" opacity=".35">
    <circle cx="138" cy="106" r="3"/>
    <circle cx="129" cy="84" r="5"/>
    <circle cx="137" cy="55" r="7"/>
  </g>
</svg>
