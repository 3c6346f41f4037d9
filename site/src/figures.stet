// Views of the shapes that the field and the close-up both show.
import ./acting { Cel }
import ./serval
import ./shapes { Shape }

pub view Serval(cel: Cel, ...g) {
  <g transform={cel.transform()} ...><Shapes shapes={serval.draw(cel.pose)}/></g>
}

pub view Shapes(shapes: [Shape]) {
  for i, shape in shapes key i {
    <path
      d={shape.path}
      fill={shape.paint.fill}
      stroke={shape.paint.stroke}
      stroke-width={shape.paint.width}
    />
  }
}
