import widgets/toasts
import ./panel { Day, Ledger, Tables, Turn }
import ./stage { Stage }

view Page() {
  <main class="light">
    <header><h1>"The Great Cone Melts"</h1></header>
    <Stage/>
    <aside><Turn/><Day/><Tables/><Ledger/></aside>
    <toasts.ToastList/>
  </main>
}
