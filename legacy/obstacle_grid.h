/* The lab's obstacle grid: a square map that stays centered on the robot. Each cell holds evidence
 * that it's occupied. Above 0 it's an obstacle, below 0 it's free, and at 0 it's unknown. */
#ifndef OBSTACLE_GRID_H
#define OBSTACLE_GRID_H

#include <stddef.h>

#define OG_MAX_SIDE 4096
#define OG_LIMIT 60 /* evidence stays within this of zero */
#define OG_HIT_GAIN 20
#define OG_PASS_LOSS 8

/* A cell of the world. Coordinates must be within a billion of zero. */
typedef struct {
  int x, y;
} og_cell;

/* One sensor reading. If is_hit is 0, the ray ran out of range without meeting anything. */
typedef struct {
  og_cell end;
  int is_hit;
} og_ray;

typedef struct {
  og_cell center;
  int side;
  signed char *cells; /* row by row, from the top left. The center is at side / 2 each way. */
} og_grid;

typedef void og_visitor(void *context, og_cell cell, int is_hit);

/* Visits each cell of the ray in order, from origin to its end, including both. Only the last
 * can be a hit. */
void og_trace_ray(og_cell origin, og_ray ray, og_visitor *visit, void *context);

/* Returns a grid of unknown cells, or NULL if side is out of range or there's no memory. */
og_grid *og_create(og_cell center, int side);
void og_destroy(og_grid *grid);

void og_scroll(og_grid *grid, og_cell center);

/* Moves all evidence one step toward unknown. */
void og_fade(og_grid *grid);

/* Writes each ray into the grid as it's traced, so a ray can wear away an earlier one's hit. */
void og_add_scan(og_grid *grid, og_cell origin, const og_ray *rays, size_t count);

/* The same, but no ray lowers a cell that the scan hits. Returns 0, and changes nothing, if
 * there's no memory. */
int og_add_scan_patched(og_grid *grid, og_cell origin, const og_ray *rays, size_t count);

/* Makes a cell fully free, whatever it held. Does nothing if it's off the map. */
void og_clear_cell(og_grid *grid, og_cell cell);

#endif
