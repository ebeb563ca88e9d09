// The C side of legacy.stet.
// files: legacy
// cc: -Ilegacy legacy/obstacle_grid.c
#include "obstacle_grid.h"
#include "stet.h"

// Stet's Coordinate type keeps these within an int.
static og_cell to_og_cell(Cell cell) { return (og_cell){(int)cell.x, (int)cell.y}; }

static og_ray to_og_ray(Ray ray) { return (og_ray){to_og_cell(ray.end), ray.is_hit}; }

static void add_to_trace(void *context, og_cell visited, int is_hit) {
  Trace *trace = context;
  CellList *cells = is_hit ? &trace->hits : &trace->passes;
  Cell cell = {visited.x, visited.y};
  stet_push(cells, cell);
}

static Trace legacy_trace(Scan scan) {
  Trace trace = {0};
  for (size_t i = 0; i < scan.rays.size; i++) {
    og_trace_ray(to_og_cell(scan.robot), to_og_ray(scan.rays.data[i]), add_to_trace, &trace);
  }
  return trace;
}
