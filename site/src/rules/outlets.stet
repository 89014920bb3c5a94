// How a program may be shown.
import json { Json }

pub table Outlet | label: Str {
  streaming      | "Streaming"
  television     | "Television"
  cinema         | "Cinema"
  home_video     | "Home video"
  festival       | "Festival"
  education      | "Education"
}

pub Outlet is Json

pub fn describe(chosen: [Outlet]) -> Text {
  in_order = Outlet.all.filter(outlet => chosen.has(outlet))
  if in_order.size == Outlet.all.size { return "All outlets" }
  in_order.map(outlet => outlet.label).join(", ")
}

expect describe([:cinema, :streaming]) == "Streaming, Cinema"
expect describe(Outlet.all) == "All outlets"
