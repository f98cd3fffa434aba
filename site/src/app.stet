import ./views/board { Board }

view Page() {
  <div class="app">
    <header class="top">
      <hgroup>
        <h1>"Broadsheet"</h1>
        <p>"Wall-sized templates from a desktop printer"</p>
      </hgroup>
    </header>
    <main>
      <div class="mat"><Board/></div>
    </main>
  </div>
}
