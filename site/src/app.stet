import ./picture/side_view { SideView }

view Page() {
  <main>
    <h1>"Festival Radio Link Builder"</h1>
    <SideView/>
  </main>
}
