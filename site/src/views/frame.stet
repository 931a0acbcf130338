// What every screen has round it.
import router
import widgets/toasts
import widgets/tooltips
import ../shelf
import ./crops { CropPatterns }
import ./shed { Shed }

pub view Frame(children: view()) {
  <div class="frame">
    <CropPatterns/>
    <header>
      <Shed/>
      <h1>"Every Plot a Square"</h1>
      <nav>
        <a href="/" aria-current={if router.segments().is_empty() { "page" }}>
          "Garden"
        </a>
        <a href="/commissions" aria-current={if router.segments() == ["commissions"] { "page" }}>
          "Commissions"
        </a>
        <a
          href="/album"
          aria-label="Album"
          aria-current={if router.segments() == ["album"] { "page" }}
        >
          "Album" <span class="tally">{shelf.gardens.size}</span>
        </a>
      </nav>
    </header>
    <main>children()</main>
    <toasts.ToastList/>
    <tooltips.Tooltips/>
  </div>
}
