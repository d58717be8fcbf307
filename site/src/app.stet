import ./stage

view Page() {
  <main class="dark">
    <stage.Clearing/>
    <div class="panel">
      <h1>"The Hollowing Tree"</h1>
      <footer>
        "Inspired by the didgeridoo, an instrument of the Aboriginal peoples of northern Australia, "
        "who make it from eucalyptus that termites have hollowed. These termites are imaginary, and "
        "the piece borrows no traditional designs or songs."
      </footer>
    </div>
  </main>
}
