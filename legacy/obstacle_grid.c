#include "obstacle_grid.h"

#include <stdlib.h>
#include <string.h>

/* Bresenham's line algorithm. */
void og_trace_ray(og_cell origin, og_ray ray, og_visitor *visit, void *context) {
  long long width = abs(ray.end.x - origin.x), height = abs(ray.end.y - origin.y);
  long long error = width - height;
  int step_x = origin.x < ray.end.x ? 1 : -1, step_y = origin.y < ray.end.y ? 1 : -1;
  og_cell cell = origin;

  while (cell.x != ray.end.x || cell.y != ray.end.y) {
    long long doubled = 2 * error;

    visit(context, cell, 0);
    if (doubled > -height) {
      error -= height;
      cell.x += step_x;
    }
    if (doubled < width) {
      error += width;
      cell.y += step_y;
    }
  }
  visit(context, cell, ray.is_hit);
}

og_grid *og_create(og_cell center, int side) {
  og_grid *grid;

  if (side < 1 || side > OG_MAX_SIDE) return NULL;
  grid = malloc(sizeof *grid);
  if (!grid) return NULL;
  grid->center = center;
  grid->side = side;
  grid->cells = calloc(side, side);
  if (!grid->cells) {
    free(grid);
    return NULL;
  }
  return grid;
}

void og_destroy(og_grid *grid) {
  free(grid->cells);
  free(grid);
}

/* Slides a run of cells toward its start, or toward its end if shift is negative, and fills the
 * space that's left with unknown. */
static void slide(signed char *cells, int count, int shift) {
  int kept = count - abs(shift);

  if (shift > 0) {
    memmove(cells, cells + shift, kept);
    memset(cells + kept, 0, shift);
  } else if (shift < 0) {
    memmove(cells - shift, cells, kept);
    memset(cells, 0, -shift);
  }
}

void og_scroll(og_grid *grid, og_cell center) {
  int side = grid->side, dx = center.x - grid->center.x, dy = center.y - grid->center.y;
  int row;

  grid->center = center;
  if (abs(dx) >= side || abs(dy) >= side) {
    memset(grid->cells, 0, side * side);
    return;
  }
  slide(grid->cells, side * side, dy * side);
  for (row = 0; row < side; row++) slide(grid->cells + row * side, side, dx);
}

void og_fade(og_grid *grid) {
  signed char *cell, *end = grid->cells + grid->side * grid->side;

  for (cell = grid->cells; cell < end; cell++) *cell -= (*cell > 0) - (*cell < 0);
}

/* Returns the cell's position in grid->cells, or -1 if it's off the map. */
static int index_of(const og_grid *grid, og_cell cell) {
  int column = cell.x - grid->center.x + grid->side / 2;
  int row = cell.y - grid->center.y + grid->side / 2;

  if (column < 0 || column >= grid->side || row < 0 || row >= grid->side) return -1;
  return row * grid->side + column;
}

static void update_cell(void *context, og_cell cell, int is_hit) {
  og_grid *grid = context;
  int at = index_of(grid, cell), value;

  if (at < 0) return;
  value = grid->cells[at];
  if (is_hit) {
    if (value < 0) value = 0;
    value += OG_HIT_GAIN;
    if (value > OG_LIMIT) value = OG_LIMIT;
  } else {
    value -= OG_PASS_LOSS;
    if (value < -OG_LIMIT) value = -OG_LIMIT;
  }
  grid->cells[at] = (signed char)value;
}

void og_add_scan(og_grid *grid, og_cell origin, const og_ray *rays, size_t count) {
  size_t i;

  for (i = 0; i < count; i++) og_trace_ray(origin, rays[i], update_cell, grid);
}

/* Saves the cells that will be hit, traces every ray as a miss, and puts those cells back before
 * it adds the hits. */
int og_add_scan_patched(og_grid *grid, og_cell origin, const og_ray *rays, size_t count) {
  signed char *saved;
  size_t i;
  int at;

  if (count == 0) return 1;
  saved = malloc(count);
  if (!saved) return 0;
  for (i = 0; i < count; i++) {
    at = index_of(grid, rays[i].end);
    if (rays[i].is_hit && at >= 0) saved[i] = grid->cells[at];
  }
  for (i = 0; i < count; i++) {
    og_ray miss = rays[i];

    miss.is_hit = 0;
    og_trace_ray(origin, miss, update_cell, grid);
  }
  for (i = 0; i < count; i++) {
    at = index_of(grid, rays[i].end);
    if (rays[i].is_hit && at >= 0) grid->cells[at] = saved[i];
  }
  for (i = 0; i < count; i++) {
    if (rays[i].is_hit) update_cell(grid, rays[i].end, 1);
  }
  free(saved);
  return 1;
}

void og_clear_cell(og_grid *grid, og_cell cell) {
  int at = index_of(grid, cell);

  if (at >= 0) grid->cells[at] = -OG_LIMIT;
}
