import ./views/street { Street }

view Page() {
  <main><Street/></main>
}
