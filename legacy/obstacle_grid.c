#include "obstacle_grid.h"

#include <stdlib.h>

/* Bresenham's line algorithm. */
void og_trace_ray(og_cell origin, og_ray ray, og_visitor *visit, void *context) {
  long long width = abs(ray.end.x - origin.x), height = abs(ray.end.y - origin.y);
  long long error = width - height;
  int step_x = origin.x < ray.end.x ? 1 : -1, step_y = origin.y < ray.end.y ? 1 : -1;
  og_cell cell = origin;

  while (cell.x != ray.end.x || cell.y != ray.end.y) {
    long long doubled = 2 * error;

    visit(context, cell, 0);
    if (doubled > -height) {
      error -= height;
      cell.x += step_x;
    }
    if (doubled < width) {
      error += width;
      cell.y += step_y;
    }
  }
  visit(context, cell, ray.is_hit);
}
