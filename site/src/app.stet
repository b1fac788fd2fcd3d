import ./chart { Chart }

view Page() {
  <main>
    <h1>"Marine Food Web Budget"</h1>
    <Chart/>
  </main>
}
