import ./views/sky { Sky }

view Page() {
  <main>
    <Sky/>
  </main>
}
