import ./views/scene { Scene }

view Page() {
  <main><Scene/></main>
}
