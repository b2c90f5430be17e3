// The rules, as a newcomer needs them.

pub view HowToPlay() {
  <ol class="how-to-play">
    <li>
      <strong>"You're dealt two odds and ends."</strong>
      "Each object is worth from 1 to 20 to each player, and never the same to two of you."
    </li>
    <li>
      <strong>"You see everyone's values but your own."</strong>
      "So when a rival is keen to hand you the teapot, ask yourself why."
    </li>
    <li>
      <strong>"On your turn, offer one swap, or pass."</strong>
      "Answer offers whenever you like, but one lapses if either object changes hands."
    </li>
    <li>
      <strong>"If there's a barrow, you can swap with it three times."</strong>
      "Up to two spare objects arrive on it in each of rounds 3, 4 and 5. A swap with it needs nobody's consent, but uses your turn, and what you leave is anyone's to take. What's on it at the end scores for nobody."
    </li>
    <li>
      <strong>"After a swap you hear only better, worse or equal."</strong>
      "After six rounds all is revealed, and whoever values their own pair most wins."
    </li>
  </ol>
}
