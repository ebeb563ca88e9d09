// The C side of legacy.stet.
// files: legacy
// cc: -Ilegacy legacy/obstacle_grid.c
#include <stdlib.h>
#include "obstacle_grid.h"
#include "stet.h"

// Stet's Coordinate type keeps these within an int.
static og_cell to_og_cell(Cell cell) { return (og_cell){(int)cell.x, (int)cell.y}; }

static og_ray to_og_ray(Ray ray) { return (og_ray){to_og_cell(ray.end), ray.is_hit}; }

typedef struct {
  Trace trace;
  View view;
} tracing;

static int is_in_view(View view, Cell cell) {
  long long column = cell.x - view.center.x + view.side / 2;
  long long row = cell.y - view.center.y + view.side / 2;
  return column >= 0 && column < view.side && row >= 0 && row < view.side;
}

static void add_to_trace(void *context, og_cell visited, int is_hit) {
  tracing *state = context;
  CellList *cells = is_hit ? &state->trace.hits : &state->trace.passes;
  Cell cell = {visited.x, visited.y};
  if (is_hit || is_in_view(state->view, cell)) stet_push(cells, cell);
}

static Trace legacy_trace(Scan scan, View view) {
  tracing state = {.view = view};
  for (size_t i = 0; i < scan.rays.size; i++) {
    og_trace_ray(to_og_cell(scan.robot), to_og_ray(scan.rays.data[i]), add_to_trace, &state);
  }
  return state.trace;
}

// An OldGrid handle is a pointer to an og_grid.
static OldGrid *legacy_OldGrid_new(View view) {
  og_grid *grid = og_create(to_og_cell(view.center), (int)view.side);
  if (!grid) abort();  // Out of memory, since Stet's Side type keeps the side in range.
  return (OldGrid *)grid;
}

static void legacy_free_OldGrid(OldGrid *self) { og_destroy((og_grid *)self); }

static void legacy_OldGrid_scroll_to(OldGrid *self, Cell center) {
  og_scroll((og_grid *)self, to_og_cell(center));
}

static void legacy_OldGrid_fade(OldGrid *self) { og_fade((og_grid *)self); }

// The copy is freed when the call ends.
static og_ray *to_og_rays(RayList rays) {
  og_ray *copied = stet_allocate(rays.size * sizeof *copied);
  for (size_t i = 0; i < rays.size; i++) copied[i] = to_og_ray(rays.data[i]);
  return copied;
}

static void legacy_OldGrid_add_scan(OldGrid *self, Scan scan) {
  og_add_scan((og_grid *)self, to_og_cell(scan.robot), to_og_rays(scan.rays), scan.rays.size);
}

static void legacy_OldGrid_add_scan_patched(OldGrid *self, Scan scan) {
  og_ray *rays = to_og_rays(scan.rays);
  if (!og_add_scan_patched((og_grid *)self, to_og_cell(scan.robot), rays, scan.rays.size)) {
    abort();  // Out of memory.
  }
}

static void legacy_OldGrid_clear(OldGrid *self, CellList cells) {
  for (size_t i = 0; i < cells.size; i++) og_clear_cell((og_grid *)self, to_og_cell(cells.data[i]));
}

static Snapshot legacy_OldGrid_snapshot(OldGrid *self) {
  og_grid *grid = (og_grid *)self;
  return (Snapshot){
    .view = {.center = {grid->center.x, grid->center.y}, .side = grid->side},
    .cells = {.data = grid->cells, .size = (size_t)grid->side * grid->side},
  };
}
