// What every screen has round it.
import ./crops { CropPatterns }

pub view Frame(children: view()) {
  <div class="frame">
    <CropPatterns/>
    <header>
      <h1>"Every Plot a Square"</h1>
    </header>
    <main>children()</main>
  </div>
}
