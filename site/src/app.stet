// The page: the wall, and the results beside it.
import ./panel { Panel }
import ./stage { Stage }

view Page() {
  <main class="dark">
    <Stage/>
    <Panel/>
  </main>
}
