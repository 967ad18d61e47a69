// The bar along the top of every screen after the first.

pub view Masthead(subtitle: Str, children: view()) {
  // A new screen replaces the button that led to it, so the focus and the scrolling restart here.
  <header tabindex="-1" autofocus>
    <div>
      <h1>"The Guest Room " <em>"They Built"</em></h1>
      <p>{subtitle}</p>
    </div>
    children()
  </header>
}
