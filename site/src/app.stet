import ./field { Field }

view Page() {
  <main class="dark page">
    <header class="masthead">
      <h1>"Nineteen Notes " <em>"and More"</em></h1>
    </header>
    <Field/>
  </main>
}
