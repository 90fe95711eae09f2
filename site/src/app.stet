import ./field_view { FieldView }
import ./rules/festival { Festival }

view Page() {
  <main class="light">
    <header><h1>"The Crowded Campsite"</h1></header>
    <div class="stage"><FieldView field={Festival(1).field}/></div>
  </main>
}
