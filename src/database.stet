// The tables.
import server/db
import server/db_rules
import server/idempotency_sql

pub type Migrations {}

// At startup the server runs any of these that it hasn't run before. To change a table, add a step
// at the end, and never edit one that has run.
pub Migrations is db.Schema {
  steps = [
    // Another app has another id, so neither starts on the other's database. Only change it if you
    // copy this project to begin a new app.
    db.app_id("5fcb5c7dc4b6d3e4"),
    idempotency_sql.create_table,
    db.step(
      "create_account",
      """
        create table account (
          id bigserial primary key,
          name text not null,
          role text not null check (role in ('member', 'teacher', 'admin')),
          token_hash bytea unique);
        insert into account (name, role) values ('admin', 'admin')
        """,
    ),
    db.step(
      "create_department",
      """
        create table department (
          id bigserial primary key,
          name text not null unique,
          head_id bigint references account);
        create index department_by_head on department (head_id)
        """,
    ),
    db.step(
      "create_course",
      """
        create table course (
          id bigserial primary key,
          department_id bigint not null references department,
          teacher_id bigint not null references account,
          title text not null,
          target_grade numeric(5, 2) not null check (target_grade between 0 and 100));
        create index course_by_department on course (department_id, id);
        create index course_by_teacher on course (teacher_id, id);
        create table category (
          id bigserial primary key,
          course_id bigint not null references course,
          name text not null,
          weight numeric(5, 2) not null check (weight > 0 and weight <= 100),
          drops_one boolean not null,
          late_penalty_per_day numeric(5, 2) not null
            check (late_penalty_per_day between 0 and 100),
          unique (course_id, id))
        """,
    ),
    db_rules.always(
      "weights_add_up",
      "course",
      "100 = (select sum(weight) from category where course_id = course.id)",
    ),
    db.step(
      "create_section",
      """
        create table section (
          id bigserial primary key,
          course_id bigint not null references course,
          name text not null,
          unique (course_id, name),
          unique (course_id, id));
        create table assistant (
          course_id bigint not null,
          section_id bigint not null,
          account_id bigint not null references account,
          primary key (section_id, account_id),
          foreign key (course_id, section_id) references section (course_id, id));
        create index assistant_by_account on assistant (account_id, course_id);
        create index assistant_by_course on assistant (course_id, account_id)
        """,
    ),
    db_rules.always(
      "section_quota",
      "course",
      "500 >= (select count(*) from section where course_id = course.id)",
      message: "A course may have 500 sections at most.",
    ),
    db.step(
      "create_enrollment",
      """
        create table enrollment (
          course_id bigint not null,
          student_id bigint not null references account,
          section_id bigint not null,
          primary key (course_id, student_id),
          foreign key (course_id, section_id) references section (course_id, id));
        create index enrollment_by_student on enrollment (student_id);
        create index enrollment_by_section on enrollment (section_id, student_id)
        """,
    ),
    db_rules.always(
      "student_is_not_staff",
      "enrollment",
      """
        not exists (select 1 from course
          where id = enrollment.course_id and teacher_id = enrollment.student_id)
        and not exists (select 1 from assistant
          where course_id = enrollment.course_id and account_id = enrollment.student_id)
        """,
      message: "A course's student can't also teach or assist in it.",
    ),
    db_rules.always(
      "student_quota",
      "course",
      "5000 >= (select count(*) from enrollment where course_id = course.id)",
      message: "A course may have 5,000 students at most.",
    ),
    db.step(
      "create_assignment",
      """
        create table assignment (
          id bigserial primary key,
          course_id bigint not null,
          category_id bigint not null,
          title text not null,
          points_possible numeric(8, 2) not null
            check (points_possible > 0 and points_possible <= 100000),
          is_final boolean not null,
          is_released boolean not null default false,
          unique (course_id, id, points_possible),
          foreign key (course_id, category_id) references category (course_id, id));
        create unique index one_final on assignment (course_id) where is_final
        """,
    ),
    db_rules.always(
      "assignment_quota",
      "course",
      "300 >= (select count(*) from assignment where course_id = course.id)",
      message: "A course may have 300 assignments at most.",
    ),
    // A score has its assignment's points possible, which the foreign key keeps up to date, so that
    // a check can compare the two. A rule that read both tables made graders' writes conflict.
    db.step(
      "create_score",
      """
        create table score (
          course_id bigint not null,
          assignment_id bigint not null,
          student_id bigint not null references account,
          status text not null check (status in ('graded', 'late', 'missing', 'excused')),
          points numeric(8, 2) check (points >= 0),
          points_possible numeric(8, 2) not null,
          days_late integer check (days_late between 1 and 10000),
          check ((points is not null) = (status in ('graded', 'late'))),
          check ((days_late is not null) = (status = 'late')),
          constraint within_possible check (points <= points_possible),
          primary key (assignment_id, student_id),
          foreign key (course_id, assignment_id, points_possible)
            references assignment (course_id, id, points_possible)
            on update cascade on delete cascade);
        create index score_by_student on score (course_id, student_id)
        """,
    ),
    // The first admin's token is a setting. A stored one would neither end that nor be ended by it.
    db.step("clear_admin_token", "update account set token_hash = null where id = 1"),
    db_rules.always(
      "admin_token_is_a_setting",
      "account",
      "id <> 1 or token_hash is null",
      message: "That account's token is ADMIN_TOKEN. To replace it, change that setting.",
    ),
    // A student can't compare sections, so enrolling the head would end their oversight. It's only
    // about new rows, since the admin may make a head of someone who's enrolled already.
    db_rules.on_insert(
      "new_student_is_not_head",
      "enrollment",
      """
        not exists (select 1 from course join department on department.id = course.department_id
          where course.id = new.course_id and department.head_id = new.student_id)
        """,
    ),
    db.step(
      "add_more_to_come",
      "alter table category add column more_to_come boolean not null default false",
    ),
    db.step(
      "add_letters",
      `
        alter table course add column letters jsonb not null default '[
          {"letter":"A","from":90}, {"letter":"B","from":80}, {"letter":"C","from":70},
          {"letter":"D","from":60}, {"letter":"F","from":0}]'
        `,
    ),
    // An older build would let a closed course's grades change, so it mustn't start.
    db.step(
      "add_is_closed",
      "alter table course add column is_closed boolean not null default false",
    ).block_rollback(),
    db.step(
      "add_is_incomplete",
      "alter table enrollment add column is_incomplete boolean not null default false",
    ),
    // An older build would show final grades without their rounding, so it mustn't start.
    db.step(
      "add_rounds_grades",
      "alter table course add column rounds_grades boolean not null default false",
    ).block_rollback(),
  ]
}
