// What every screen has round it.
import widgets/toasts
import widgets/tooltips
import ./crops { CropPatterns }

pub view Frame(children: view()) {
  <div class="frame">
    <CropPatterns/>
    <header>
      <h1>"Every Plot a Square"</h1>
    </header>
    <main>children()</main>
    <toasts.ToastList/>
    <tooltips.Tooltips/>
  </div>
}
