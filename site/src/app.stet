import ./field_view { FieldView }

view Page() {
  <main class="light">
    <header><h1>"The Crowded Campsite"</h1></header>
    <div class="stage"><FieldView/></div>
  </main>
}
