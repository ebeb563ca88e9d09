/* The lab's obstacle grid. */
#ifndef OBSTACLE_GRID_H
#define OBSTACLE_GRID_H

/* A cell of the world. Coordinates must be within a billion of zero. */
typedef struct {
  int x, y;
} og_cell;

/* One sensor reading. If is_hit is 0, the ray ran out of range without meeting anything. */
typedef struct {
  og_cell end;
  int is_hit;
} og_ray;

typedef void og_visitor(void *context, og_cell cell, int is_hit);

/* Visits each cell of the ray in order, from origin to its end, including both. Only the last
 * can be a hit. */
void og_trace_ray(og_cell origin, og_ray ray, og_visitor *visit, void *context);

#endif
