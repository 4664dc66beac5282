// Draws a chart's layers, each in its payer's color.
import ../chart/plot { Layer }

pub view Layers(layers: [Layer]) {
  for layer in layers {
    match layer.paint {
      :sleep => <path class="paint sleep" d={layer.path}/>
      :paging => <path class="paint paging" d={layer.path}/>
      :unexplained => <path class="paint unexplained" d={layer.path}/>
      :task(hue, cause) => <path class="paint task-{hue} {cause.name}" d={layer.path}/>
    }
  }
}
