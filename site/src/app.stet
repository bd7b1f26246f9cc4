import ./views/desk { Desk }

view Page() {
  <div class="app">
    <main><Desk/></main>
  </div>
}
