/* Builds an arm's Jacobian, and finds its singular values. */
#include <float.h>
#include <math.h>
#include <stdio.h>
#include <stdlib.h>

#include "manip.h"

#define ROWS 6
#define MAX_SWEEPS 60
#define MAX_TANGENT 1e12
#define RADIANS_PER_DEGREE (3.14159265358979323846 / 180)

typedef struct { double x[3], y[3], z[3], origin[3]; } frame;
typedef double column[ROWS];

static void fatal(const char *reason) {
  fprintf(stderr, "manip: %s\n", reason);
  abort();
}

static double radians(double degrees) { return fmod(degrees, 360) * RADIANS_PER_DEGREE; }

/* Turns the vectors u and v in their plane, from u toward v. */
static void rotate(double *u, double *v, int size, double cosine, double sine) {
  int i;
  for (i = 0; i < size; i++) {
    double turned = cosine * u[i] + sine * v[i];
    v[i] = cosine * v[i] - sine * u[i];
    u[i] = turned;
  }
}

/* Moves a frame from one joint to the next. */
static void advance(frame *at, const manip_joint *joint, double angle) {
  int i;
  double alpha = radians(joint->alpha);

  /* One tangent of the half angle gives both the sine and the cosine. It has a pole at a half
   * turn, which is the library's known fault. */
  double t = tan((radians(angle) + radians(joint->offset)) / 2);
  if (fabs(t) > MAX_TANGENT) fatal("overflow in a half-angle tangent");
  rotate(at->x, at->y, 3, (1 - t * t) / (1 + t * t), 2 * t / (1 + t * t));

  for (i = 0; i < 3; i++) at->origin[i] += joint->d * at->z[i] + joint->a * at->x[i];
  rotate(at->y, at->z, 3, cos(alpha), sin(alpha));
}

static void build_jacobian(const manip_model *model, const double *angles, column *jacobian) {
  static const frame base = {{1, 0, 0}, {0, 1, 0}, {0, 0, 1}, {0, 0, 0}};
  frame frames[MANIP_JOINTS + 1];
  const double *flange = frames[MANIP_JOINTS].origin;
  int joint, i;

  frames[0] = base;
  for (joint = 0; joint < MANIP_JOINTS; joint++) {
    frames[joint + 1] = frames[joint];
    advance(&frames[joint + 1], &model->joints[joint], angles[joint]);
  }

  for (joint = 0; joint < MANIP_JOINTS; joint++) {
    const double *axis = frames[joint].z, *origin = frames[joint].origin;
    for (i = 0; i < 3; i++) {
      int j = (i + 1) % 3, k = (i + 2) % 3;
      jacobian[joint][i] = axis[j] * (flange[k] - origin[k]) - axis[k] * (flange[j] - origin[j]);
      jacobian[joint][3 + i] = axis[i] * model->reach;
    }
  }
}

static double dot(const column u, const column v) {
  double sum = 0;
  int i;
  for (i = 0; i < ROWS; i++) sum += u[i] * v[i];
  return sum;
}

/* Rotates two columns until they are at right angles. Returns 0 if they already were, or if one
 * of them is only rounding noise, which never settles. */
static int make_orthogonal(column u, column v, double noise) {
  double uu = dot(u, u), vv = dot(v, v), uv = dot(u, v), angle;
  if (uu <= noise || vv <= noise) return 0;
  if (!(fabs(uv) > ROWS * DBL_EPSILON * sqrt(uu) * sqrt(vv))) return 0;

  angle = atan(2 * uv / (uu - vv)) / 2;
  rotate(u, v, ROWS, cos(angle), sin(angle));
  return 1;
}

/* The one-sided Jacobi method. Afterward, the columns' lengths are the singular values. */
static void make_all_orthogonal(column *columns) {
  double noise = 0;
  int sweep, i, j;
  for (i = 0; i < MANIP_JOINTS; i++) noise += dot(columns[i], columns[i]);
  noise *= DBL_EPSILON * DBL_EPSILON;

  for (sweep = 0; sweep < MAX_SWEEPS; sweep++) {
    int rotations = 0;
    for (i = 0; i < MANIP_JOINTS; i++) {
      for (j = 0; j < i; j++) rotations += make_orthogonal(columns[j], columns[i], noise);
    }
    if (rotations == 0) return;
  }
  fatal("the singular values didn't converge");
}

void manip_singular_values(const manip_model *model, const double angles[MANIP_JOINTS],
                           double values[MANIP_JOINTS]) {
  /* Working in a unit near the reach keeps the sums of squares in range. It's a power of two, so
   * it doesn't change their rounding. */
  double unit = ldexp(1, ilogb(model->reach));
  column jacobian[MANIP_JOINTS];
  int i, row, at;
  build_jacobian(model, angles, jacobian);
  for (i = 0; i < MANIP_JOINTS; i++) {
    for (row = 0; row < ROWS; row++) jacobian[i][row] /= unit;
  }
  make_all_orthogonal(jacobian);

  for (i = 0; i < MANIP_JOINTS; i++) {
    double length = unit * sqrt(dot(jacobian[i], jacobian[i]));
    for (at = i; at > 0 && values[at - 1] < length; at--) values[at] = values[at - 1];
    values[at] = length;
  }
}
