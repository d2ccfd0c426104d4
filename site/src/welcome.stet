// What a visitor sees.
import ./sign_in { SignInForm }

pub view Welcome() {
  <main>
    <div class="greeting">
      <hgroup>
        <h1>"Harvest Days Returned"</h1>
        <p class="saying">"Today for you, tomorrow for me."</p>
        <p>
          "Post your quinoa harvest, ask first the neighbors who owe you a day, and keep one count of ayni that both families agree on."
        </p>
      </hgroup>
      <SignInForm/>
    </div>
    <Altiplano/>
  </main>
}

const ripe_colors: [Literal] = ["#a8234f", "#e0a030", "#cf4a30", "#7a2a66", "#e57d2c"]

view Altiplano() {
  <svg viewBox="0 0 1200 240" preserveAspectRatio="xMidYMax slice" aria-hidden="true">
    <circle cx="420" cy="78" r="44" fill="#f0b84a"/>
    <path
      class="peaks"
      d="M0 150 110 84l70 40L300 22l130 108 110-44 130 58 170-96 90 62 100-46 170 84v92H0z"
    />
    <path fill="#fff" d="m300 22 42 35-24-5-17 14-15-13-28 5zM840 48l36 25-22-3-14 10-12-10-32 3z"/>
    <path class="pampa" d="M0 166q300-30 600-4t600-8v86H0z"/>
    for i in 0..49 {
      <g transform="translate({i * 25} {150 + i * 37 % 41}) rotate({i * 5 % 13 - 6})">
        <path d="M0 0v100M0 44l-11-12M0 58l11-12" stroke="#5f7336" stroke-width="2.5"/>
        <g fill={ripe_colors[i * 3 % ripe_colors.size]}>
          <ellipse cy="-14" rx="4.5" ry="9"/>
          <ellipse cx="-4" cy="-1" rx="5.5" ry="8"/>
          <ellipse cx="5" cy="1" rx="5.5" ry="8"/>
          <ellipse cx="-6" cy="14" rx="6" ry="8"/>
          <ellipse cx="6" cy="16" rx="6" ry="8"/>
        </g>
      </g>
    }
  </svg>
}
