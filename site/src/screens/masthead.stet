// The bar along the top of every screen after the first.

pub view Masthead(subtitle: Str, children: view()) {
  <header>
    <div>
      <h1>"The Guest Room " <em>"They Built"</em></h1>
      <p>{subtitle}</p>
    </div>
    children()
  </header>
}
