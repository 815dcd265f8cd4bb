/* manip: manipulability of six-joint arms whose joints all rotate.
 *
 * Angles are in degrees. Lengths are in any one unit.
 */
#ifndef MANIP_H
#define MANIP_H

#include <stddef.h>

#define MANIP_JOINTS 6

/* A joint's standard Denavit-Hartenberg parameters, and the limits of its angle. */
typedef struct {
  double a, alpha, d, offset;
  double low, high;
} manip_joint;

typedef struct {
  double reach;
  manip_joint joints[MANIP_JOINTS];
} manip_model;

/* Builds a model from a geometry file, which has one "reach LENGTH" line and six lines of
 * "joint A ALPHA D OFFSET LOW HIGH", from the base outward. A # begins a comment.
 * No A may be longer than the reach.
 * On failure, returns NULL and writes the reason to error.
 */
manip_model *manip_load(const char *path, char *error, size_t error_size);

void manip_free(manip_model *model);

/* Computes the singular values of the flange's Jacobian, largest first. Its three rotation rows
 * are multiplied by the reach, so every value is a length per radian.
 *
 * Known fault: aborts the process if a joint's angle plus its offset is a half turn.
 */
void manip_singular_values(const manip_model *model, const double angles[MANIP_JOINTS],
                           double values[MANIP_JOINTS]);

#endif
