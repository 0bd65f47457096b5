pub view Coins(amount: Int) {
  <span class="coins"><i role="img" aria-label="coins"></i>{amount.with_commas()}</span>
}
