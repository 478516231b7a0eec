/* It has a row of its own, so that taking a hint moves no other button. */
.afresh {
  touch-action: manipulation;
}
