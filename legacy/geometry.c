/* Reads a geometry file. */
#define _POSIX_C_SOURCE 200809L

#include <errno.h>
#include <math.h>
#include <stdio.h>
#include <stdlib.h>
#include <string.h>

#include "manip.h"

static const char blanks[] = " \t\r\n";
static const char byte_order_mark[] = "\xef\xbb\xbf";

typedef struct {
  manip_model model; /* Its reach is 0 until one has been read. */
  int joint_count;
} draft;

/* Reads the words that remain on a line. Returns 0 unless they are exactly count finite numbers. */
static int read_numbers(char **rest, double *numbers, int count) {
  int i;
  for (i = 0; i < count; i++) {
    char *end, *word = strtok_r(NULL, blanks, rest);
    if (!word) return 0;
    numbers[i] = strtod(word, &end);
    if (*end != '\0' || !isfinite(numbers[i])) return 0;
  }
  return strtok_r(NULL, blanks, rest) == NULL;
}

/* This and the next two functions return what's wrong with the line, or NULL. */
static const char *read_reach(draft *arm, char **rest) {
  double reach;
  if (arm->model.reach != 0) return "the reach is given twice";
  if (!read_numbers(rest, &reach, 1)) return "expected reach LENGTH";
  if (reach <= 0) return "the reach must be above 0";
  arm->model.reach = reach;
  return NULL;
}

static const char *read_joint(draft *arm, char **rest) {
  double numbers[6];
  manip_joint *joint;
  if (arm->joint_count == MANIP_JOINTS) return "there are more than six joints";
  if (!read_numbers(rest, numbers, 6)) return "expected joint A ALPHA D OFFSET LOW HIGH";

  joint = &arm->model.joints[arm->joint_count++];
  joint->a = numbers[0];
  joint->alpha = numbers[1];
  joint->d = numbers[2];
  joint->offset = numbers[3];
  joint->low = numbers[4];
  joint->high = numbers[5];
  return joint->low > joint->high ? "the low limit is above the high limit" : NULL;
}

static const char *read_line(draft *arm, char *line, size_t size) {
  char *rest, *keyword;
  if (strlen(line) != size) return "there's a zero byte";
  if (strncmp(line, byte_order_mark, 3) == 0) line += 3;
  line[strcspn(line, "#")] = '\0';

  keyword = strtok_r(line, blanks, &rest);
  if (!keyword) return NULL;
  if (strcmp(keyword, "reach") == 0) return read_reach(arm, &rest);
  if (strcmp(keyword, "joint") == 0) return read_joint(arm, &rest);
  return "expected reach or joint";
}

/* No arm has a link that's longer than its reach. This leaves out D, which can be any size, as in
 * a pedestal or a calibrated pair of nearly parallel axes. */
static int links_fit_reach(const manip_model *model) {
  int i;
  for (i = 0; i < MANIP_JOINTS; i++) {
    if (fabs(model->joints[i].a) > model->reach) return 0;
  }
  return 1;
}

/* Returns 0 on failure, with the reason in error. */
static int read_file(draft *arm, FILE *file, char *error, size_t error_size) {
  char *line = NULL;
  size_t capacity = 0;
  ssize_t size;
  long line_number = 0;
  const char *problem = NULL;
  int is_complete = 0;

  while (!problem && (size = getline(&line, &capacity, file)) >= 0) {
    line_number++;
    problem = read_line(arm, line, (size_t)size);
  }

  if (problem) {
    snprintf(error, error_size, "line %ld: %s", line_number, problem);
  } else if (!feof(file)) {
    snprintf(error, error_size, "%s", strerror(errno));
  } else if (arm->joint_count != MANIP_JOINTS) {
    snprintf(error, error_size, "expected six joints, but found %d", arm->joint_count);
  } else if (arm->model.reach == 0) {
    snprintf(error, error_size, "the reach is missing");
  } else if (!links_fit_reach(&arm->model)) {
    snprintf(error, error_size, "a link is longer than the reach. Are they in the same unit?");
  } else {
    is_complete = 1;
  }
  free(line);
  return is_complete;
}

manip_model *manip_load(const char *path, char *error, size_t error_size) {
  draft arm;
  manip_model *model;
  int is_complete;
  FILE *file = fopen(path, "r");
  if (!file) {
    snprintf(error, error_size, "%s", strerror(errno));
    return NULL;
  }

  memset(&arm, 0, sizeof arm);
  is_complete = read_file(&arm, file, error, error_size);
  fclose(file);
  if (!is_complete) return NULL;

  model = malloc(sizeof *model);
  if (!model) {
    snprintf(error, error_size, "out of memory");
    return NULL;
  }
  *model = arm.model;
  return model;
}

void manip_free(manip_model *model) { free(model); }
