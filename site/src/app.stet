import ./sheet { Sheet }

view Page() {
  <div class="app">
    <header class="masthead">
      <span class="logo" aria-hidden="true">">¶"</span>
      <hgroup><h1>"Rewrap"</h1><p>"Plain text mail that stays tidy as you type"</p></hgroup>
    </header>
    <main class="desk">
      <section class="paper" aria-label="Editor"><Sheet/></section>
    </main>
  </div>
}
