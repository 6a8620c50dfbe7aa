view Page() {
  <main><h1>"Painting the Bridge Forever"</h1></main>
}
