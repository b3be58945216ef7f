import ./plan { Plan }

fn labels_for(text: Str) -> Text {
  plan = Plan.from_text(text)
  page(plan.scheme, plan.runs).text()
}

test "each tray has a label, between the passes and after them" {
  html = labels_for("bins 4\nreserve 2\nroute A\nodd 1 to 7 Elm St")
  expect html.count("<h2>Reload") == 3 and html.count("<h2>Route") == 2
  expect html.contains("Run 1, pass 1, bin 3</p>\n<h2>Reload 2 of 3</h2>\n<p>Feed into pass 2.")
  expect html.contains("""
    Run 1, pass 2, bin 1</p>
    <h2>Route A</h2>
    <p><b>Tray 1 of 2</b>, stops 1 to 3</p>
    <p>1 Elm St to 5 Elm St</p>
    """)
}

test "one pass needs no reloading, and a name can't add markup" {
  html = labels_for("bins 4\nroute <i>&\nat 1 Elm St")
  expect not html.contains("Reload") and html.contains("Route &lt;i&gt;&amp;")
}

test "each bin of a separation has a label, which says what to feed it into" {
  routes = "route A\nat 1 Ash\nroute B\nodd 1 to 3 Bay\nroute C\nat 1 Elm"
  html = labels_for("bins 3\nreserve 2\npasses 1\n{routes}")
  expect html.count("<h1>Separation") == 2 and html.count("Not for delivery.") == 4
  expect html.contains("""
    Separation 1, bin 3</p>
    <h2>Mail for runs 2 to 3</h2>
    <p>Feed into separation 2. Not for delivery.</p>
    """)

  expect html.contains("""
    Separation 2, bin 1</p>
    <h2>Mail for run 2</h2>
    <p>Feed into run 2, pass 1. Not for delivery.</p>
    """)
}
