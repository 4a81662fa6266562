import ./views/casement { Casement }

view Page() {
  <div class="workshop dark">
    <header><h1>"Potions Down the Pane"</h1></header>
    <main>
      <div class="bench"><Casement/></div>
    </main>
  </div>
}
