view Page() {
  <h1>"Horses by Torchlight"</h1>
}
