// Tray labels, as a page to print and cut up.
import markup
import ./runs { Run }
import ./separations { Outlet, Scheme }
import ./trays { Tray }

const style: Html = embed "labels.html"

pub fn page(scheme: Scheme, all_runs: [Run]) -> Html {
  var sections = List.filled_by(scheme.separations.size, index => separation_section(scheme, index))
  for index, run in all_runs { sections.push(section(index + 1, run)) }
  """
    <!doctype html>
    <meta charset="utf-8">
    <title>Tray labels</title>
    {style}{sections}
    """
}

fn separation_section(scheme: Scheme, index: Int) -> Html {
  labels = scheme.separations[index].outlets()
    .map(outlet => separation_label(index + 1, outlet, scheme.destination(outlet.runs)))
  "<section><h1>Separation {index + 1}</h1>\n{labels}</section>\n"
}

fn separation_label(separation: Int, outlet: Outlet, destination: Str) -> Html {
  """
    <div class="label"><p>Separation {separation}, bin {outlet.bin}</p>
    <h2>Mail for {outlet.runs.name()}</h2>
    <p>Feed into {destination}. Not for delivery.</p></div>

    """
}

// The trays between passes get labels too, since one that's fed out of turn spoils the order.
fn section(number: Int, run: Run) -> Html {
  var labels = List<Html>()
  for index, pass in run.passes[..run.passes.size - 1] {
    for at, bin in pass.sweep {
      labels.push(reload_label(number, index + 1, bin, turn: at + 1, turns: pass.sweep.size))
    }
  }

  for tray in trays.of_run(run) { labels.push(delivery_label(number, run.passes.size, tray)) }
  "<section><h1>Run {number}</h1>\n{labels}</section>\n"
}

fn reload_label(run: Int, pass: Int, bin: Int, turn: Int, turns: Int) -> Html {
  """
    <div class="label"><p>Run {run}, pass {pass}, bin {bin}</p>
    <h2>Reload {turn} of {turns}</h2>
    <p>Feed into pass {pass + 1}. Not for delivery.</p></div>

    """
}

fn delivery_label(run: Int, pass: Int, tray: Tray) -> Html {
  """
    <div class="label delivery"><p>Run {run}, pass {pass}, bin {tray.bin}</p>
    <h2>Route {tray.route}</h2>
    <p><b>Tray {tray.number} of {tray.count}</b>, {tray.stop_range()}</p>
    <p>{tray.address_range()}</p></div>

    """
}
